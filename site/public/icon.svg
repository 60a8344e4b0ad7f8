<svg xmlns="http://www.w3.org/2000/svg" viewBox="0 0 32 32"><rect x="10" y="2" width="12" height="4" rx="2" fill="#e0a100"/><path d="M4 13q12-11 24 0v14q-12 6-24 0z" fill="#2f7148"/><path d="M4 17q12 5 24 0M4 22q12 5 24 0" fill="none" stroke="#fff" stroke-opacity=".5" stroke-width="1.5"/></svg>
