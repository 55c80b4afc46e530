.pair { display: grid; grid-template-columns: 1fr 1fr; gap: 0.5rem; }
.pair select { width: 100%; min-width: 0; }
#meeting:not(.note) { padding-left: 0.6rem; border-left: 3px solid #4ab3ea; font-size: 0.875rem; line-height: 1.35; }
