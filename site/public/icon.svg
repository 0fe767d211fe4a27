<svg xmlns="http://www.w3.org/2000/svg" viewBox="0 0 16 16">
  <path d="M0 2h5v8H0z" fill="#34407f"/>
  <path d="M5.5 2h5v8h-5z" fill="#cc4433"/>
  <path d="M11 2h5v8h-5z" fill="#f4cf47"/>
  <path d="M5.5 11h5v3h-5z" fill="#f08fb2"/>
</svg>
