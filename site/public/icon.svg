<svg xmlns="http://www.w3.org/2000/svg" viewBox="0 0 32 32">
  <rect width="32" height="32" rx="7" fill="#100a14"/>
  <rect x="5" y="5" width="22" height="6" rx="3" fill="#ff5048"/>
  <rect x="5" y="13" width="22" height="6" rx="3" fill="#35d468"/>
  <rect x="5" y="21" width="22" height="6" rx="3" fill="#4a78ff"/>
</svg>
