<svg xmlns="http://www.w3.org/2000/svg" viewBox="0 0 32 32">
  <path d="M16 1.5C9.5 1.5 4.5 12 4.5 19a11.5 11.5 0 0 0 23 0C27.5 12 22.5 1.5 16 1.5Z" fill="#a9dcd0" stroke="#17695f" stroke-width="1.5"/>
  <path d="M16 11c-2.5 3.5-5 6.2-5 9a5 5 0 0 0 10 0c0-2.8-2.5-5.5-5-9Z" fill="#17695f"/>
</svg>
