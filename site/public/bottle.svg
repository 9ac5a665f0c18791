<svg xmlns="http://www.w3.org/2000/svg" viewBox="-26 -26 52 52">
  <rect x="-26" y="-26" width="52" height="52" rx="11" fill="#2c3e50"/>
  <path fill="#fffef9" d="M-5-18h10v5c0 5 6 7 6 14v17a4 4 0 0 1-4 4h-14a4 4 0 0 1-4-4v-17c0-7 6-9 6-14z"/>
  <path fill="#f0b92e" d="M-6.5-22h13v6h-13zM-11 3h22v11h-22z"/>
</svg>
