form { max-width: none; }
