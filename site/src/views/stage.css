/* The picture is dark whatever colors are forced, so what's drawn over it keeps its own. */
.stage { position: relative; overflow: hidden; border-radius: 14px; container-type: inline-size; forced-color-adjust: none }
.stage > :global(svg) { display: block; width: 100% }

.hotspot {
  position: absolute; width: 11%; height: 18.6%; padding: 0; translate: -50% -97%;
  border: 2px solid transparent; border-radius: 12px; background: none; box-shadow: none;
  font-size: max(10px, 1.65cqw); cursor: pointer;
}
.hotspot.outside { width: 7.5%; height: 14% }
.outside .name { padding-inline: 0.15em }
.hotspot:hover { background: #ffffff12 }
.hotspot.trouble { z-index: 1; border-color: var(--alarm); border-style: dashed }
.hotspot[aria-pressed=true] { border-color: var(--tone); border-style: solid }

.name, .flag {
  position: absolute; left: 50%; translate: -50% 0; padding: 0.1em 0.6em; border-radius: 0.6em;
  color: var(--background); font-weight: 600; line-height: 1.35; white-space: nowrap;
}
.name { bottom: -0.9em; background: var(--tone); opacity: 0; pointer-events: none }
.hotspot:is(:hover, :focus-visible) .name { opacity: 1 }
.flag { top: -0.6em; background: var(--alarm) }
.fuse {
  display: block; height: 3px; margin-bottom: 2px; border-radius: 2px;
  background: var(--background); transition: width 0.3s linear;
}
