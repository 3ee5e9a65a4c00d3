<svg xmlns="http://www.w3.org/2000/svg" viewBox="-8.5 -25 28 28" stroke="#3b2f25" stroke-linejoin="round">
  <path d="M-4 0l-1-19h10l-.5 10q5 4 10 3q4-1 4-4q3 9-6 10h-7l-2-2.5v2.5z" fill="#b5342a"/>
  <path d="M-7-23h14l-1 6h-12z" fill="#f5b014"/>
</svg>
