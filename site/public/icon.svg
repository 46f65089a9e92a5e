<svg xmlns="http://www.w3.org/2000/svg" viewBox="0 0 32 32" fill="#f2c66d">
  <rect width="32" height="32" rx="6" fill="#0e0d0c"/>
  <ellipse cx="11" cy="15" rx="3.6" ry="6"/><circle cx="11.5" cy="25" r="2.7"/>
  <ellipse cx="21" cy="10" rx="3.6" ry="6"/><circle cx="20.5" cy="20" r="2.7"/>
</svg>
