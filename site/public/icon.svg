<svg xmlns="http://www.w3.org/2000/svg" viewBox="-66 -104 132 132" fill="none" stroke-width="8" stroke-linecap="round" stroke-linejoin="round">
  <rect x="-66" y="-104" width="132" height="132" rx="28" fill="#f9c593"/>
  <g stroke="#2d2a3e"><circle cx="-34" cy="-24" r="22"/><circle cx="34" cy="-24" r="22"/></g>
  <path stroke="#b8402c" d="M-34-24l19-32h39l-28 32zM-4-24l-14-42m-8 0h16M34-24l-14-48h-10"/>
</svg>
