.thumbnails { display: inline-grid; grid-template-columns: 4rem 4rem; vertical-align: middle; }
