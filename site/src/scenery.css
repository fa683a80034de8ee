.sky-top { stop-color: light-dark(#b4dbe4, #101c33) }
.sky-bottom { stop-color: light-dark(#fdf0d5, #3a3a58) }
.sun { fill: light-dark(#fff6d2, #e9e4cf55) }
.cloud { fill: light-dark(#ffffffa0, #ffffff12) }
.skyline { fill: light-dark(#9db9c145, #0b132450) }
.grid { fill: none; stroke: light-dark(#1f3a4a1c, #ffffff14) }

.street { fill: light-dark(#39434f, #161b25) }
.curb { fill: light-dark(#8a929b, #4a5361) }
.ruler { fill: #c3cad2; font-size: calc(13px * var(--label-scale, 1)); text-anchor: middle }

.house .wall { fill: light-dark(#c98f72, #6d4c44) }
.house .roof { fill: light-dark(#7d4d44, #3f2c2e) }
.tower .wall { fill: light-dark(#8296a6, #3f4c63) }
.tower .roof { fill: light-dark(#55677a, #273043) }
.tiles { stroke: #ffffff26; stroke-width: 2; stroke-dasharray: 9 3 }
.window { fill: light-dark(#46586b, #1c2435) }
.window.lit { fill: light-dark(#fbecc4, #f5cf7a) }
.door { fill: light-dark(#3b4654, #1c2435) }

.hazard { fill: light-dark(#b4530926, #f5b92e22) }
.keep-out { stroke: light-dark(#92400e, #d9a52e); stroke-width: 1.5; stroke-dasharray: 6 4 }
.gantry { fill: none; stroke: light-dark(#46586b, #93a2b8); stroke-width: 3; stroke-linejoin: round }
.wire { fill: light-dark(#27313d, #d5dde8) }
.warning-sign { fill: light-dark(#7c2d12, #f5cf7a) }

.bracket { fill: light-dark(#46525f, #7b8798) }
.footing { fill: light-dark(#27313d, #aab4c2) }

.hook-point { stroke: var(--goal); stroke-width: 2.5; stroke-linecap: round }
.hook-point text { fill: var(--goal); stroke: none }
.ring { fill: color-mix(in srgb, var(--goal) 16%, transparent) }
.halo { fill: none; opacity: 0 }

.hook-point text, .warning-sign {
  font-size: calc(12px * var(--label-scale, 1));
  font-weight: 800;
  letter-spacing: 0.08em;
  text-anchor: middle;
}

@media (prefers-reduced-motion: no-preference) {
  .halo { animation: ripple 2.8s ease-out infinite }
}

@keyframes ripple {
  from { opacity: 0.6; scale: 1 }
  70%, to { opacity: 0; scale: 1.9 }
}
