/* A desktop's drop-down would send the hour before its minutes were chosen. */
input::-webkit-calendar-picker-indicator { display: none; }
