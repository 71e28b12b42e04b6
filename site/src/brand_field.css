.fields { display: grid; grid-template-columns: 4.5rem 1fr; gap: 0.5rem; margin-top: 0.5rem; }
input { width: 100%; height: 2.4rem; }
.hex-code { font-family: var(--font-code); }
input[type="color"] { padding: 0; overflow: hidden; border-color: var(--edge); cursor: pointer; }
input::-webkit-color-swatch-wrapper { padding: 0; }
input::-webkit-color-swatch { border: 0; border-radius: 0; }
input::-moz-color-swatch { border: 0; }
