<svg xmlns="http://www.w3.org/2000/svg" viewBox="0 0 32 32">
  <path d="M6 28h16M9 23h17M5 18h17" stroke="#a89b82" stroke-width="5" stroke-linecap="round"/>
  <path d="M1 13 18 1l12 16z" fill="#c8501f"/>
</svg>
