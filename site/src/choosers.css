.choosers { display: grid; grid-template-columns: repeat(auto-fit, minmax(min(14rem, 100%), 1fr)); gap: 0.8rem; scroll-margin-top: 1rem; }
select { width: 100%; min-width: 0; text-overflow: ellipsis; }
