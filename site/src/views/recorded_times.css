label { display: flex; align-items: center; gap: 0.4rem; color: var(--felt-text); font-size: 0.8rem; white-space: nowrap; }
input { width: auto; min-height: 2rem; padding: 0 0.5rem; border-color: #ffffff38; background: #ffffff14; color: var(--paper); }

/* A desktop's drop-down would send the hour before its minutes were chosen. */
input::-webkit-calendar-picker-indicator { display: none; }
