<svg xmlns="http://www.w3.org/2000/svg" viewBox="0 0 32 32"><rect width="32" height="32" rx="6" fill="#9fd0d6"/><path fill="#b9703c" d="M2 29V15l4-7 4 7v3h2v-7l4-8 4 8v7h2v-3l4-7 4 7v14z"/></svg>
