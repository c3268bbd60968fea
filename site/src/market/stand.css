.stand { display: block; width: 100%; overflow: visible; scroll-margin-top: 2dvh; animation: arrive 0.5s ease-out }

.cloth { pointer-events: none; transition: translate 0.3s ease-in, opacity 0.3s ease-in }
.cloth.lifted { translate: -40px -420px; opacity: 0 }

@keyframes arrive { from { translate: -3rem 0; opacity: 0 } }
