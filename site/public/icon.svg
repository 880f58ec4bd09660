<svg xmlns="http://www.w3.org/2000/svg" viewBox="0 0 30 30">
  <path fill="#ff4f9e" fill-rule="evenodd" d="M0 1h30v23a5 5 0 0 1-10 0a5 5 0 0 1-10 0a5 5 0 0 1-10 0zM15 21.2c-3-3-8.4-6-8.4-11c0-5.6 6.8-6.6 8.4-1.6c1.6-5 8.4-4 8.4 1.6c0 5-5.4 8-8.4 11z"/>
</svg>
