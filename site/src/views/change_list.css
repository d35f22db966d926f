dl { display: flex; flex-wrap: wrap; gap: 0.4rem 1.6rem; margin: 0; }
dl:empty { display: none; }
dd { margin: 0; }
