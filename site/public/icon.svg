<svg xmlns="http://www.w3.org/2000/svg" viewBox="0 0 32 32">
  <path d="M5 11L16 1l11 10z" fill="#a83426"/>
  <path d="M7 11h18v20H7z" fill="#d9533b"/>
  <path d="M10 14h5v6h-5zm7 0h5v6h-5zm-7 8h5v6h-5zm7 0h5v6h-5z" fill="#ffe9ae"/>
</svg>
