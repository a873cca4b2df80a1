.national { fill: var(--deep); }
.hat, .monocle { transition: transform 0.3s cubic-bezier(0.2, 1.6, 0.5, 1); }
.flying { transform: translate(4px, -22px) rotate(16deg); }
.dropped { transform: translate(-3px, 32px); }
