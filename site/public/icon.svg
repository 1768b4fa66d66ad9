<svg xmlns="http://www.w3.org/2000/svg" viewBox="-24 -25 48 48">
  <rect x="-24" y="-25" width="48" height="48" rx="10" fill="#151c3b"/>
  <path d="M-20-5Q-11-15 0-11V5Q-3 8-8 9Q-19 9-20-5Z" fill="#ffc53d"/>
  <path d="M20-5Q11-15 0-11V5Q3 8 8 9Q19 9 20-5Z" fill="#a9c2ff"/>
  <path d="M-14-2Q-8-7-3.5 0Q-9 4-14-2ZM14-2Q8-7 3.5 0Q9 4 14-2Z" fill="#151c3b"/>
</svg>
