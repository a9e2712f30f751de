<svg xmlns="http://www.w3.org/2000/svg" viewBox="0 0 32 32">
  <rect width="32" height="32" rx="6" fill="#14162b"/>
  <path d="M7 14h23l-5 11H2z" fill="#f4ecd8"/>
  <path d="M8 6h16l-8 22z" fill="#e0765c" opacity="0.5"/>
  <path d="M8 6h16l-4.7 13a3.3 1.5 0 0 1-6.6 0z" fill="#e0765c"/>
  <ellipse cx="16" cy="6" rx="8" ry="3" fill="#ffb09a"/>
</svg>
