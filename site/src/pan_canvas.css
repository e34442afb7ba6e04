.frame, canvas { position: absolute; inset: 0; width: 100%; height: 100% }
.frame { -webkit-tap-highlight-color: transparent }
