.order { margin-top: 0.1rem; font-size: 1rem; line-height: 1 }
