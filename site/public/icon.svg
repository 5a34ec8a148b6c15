<svg xmlns="http://www.w3.org/2000/svg" viewBox="0 0 32 32">
  <circle cx="16" cy="16" r="16" fill="#1b1722"/>
  <circle cx="16" cy="16" r="11.5" fill="none" stroke="#4a4352"/>
  <circle cx="16" cy="16" r="7" fill="#ffc857"/>
  <circle cx="16" cy="16" r="1.6" fill="#1b1722"/>
</svg>
