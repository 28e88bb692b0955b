<svg xmlns="http://www.w3.org/2000/svg" viewBox="0 0 32 32">
  <g fill="#62c74d"><ellipse cx="16" cy="19" rx="15" ry="11"/><circle cx="9" cy="9" r="6"/><circle cx="23" cy="9" r="6"/></g>
  <g fill="#14201a" stroke="#ffe59a" stroke-width="1.5"><circle cx="9" cy="9" r="3"/><circle cx="23" cy="9" r="3"/></g>
  <ellipse cx="16" cy="25" rx="10" ry="7" fill="#fff3c4"/>
</svg>
