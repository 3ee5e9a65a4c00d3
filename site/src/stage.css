.stage {
  container-type: size;
  position: absolute;
  inset: 0;
  grid-area: map;
  overflow: clip;
  background: var(--sea);
  cursor: pointer;
  touch-action: manipulation;
  user-select: none;
  -webkit-user-select: none;
  -webkit-tap-highlight-color: transparent;
}

/* The sheet fits the stage if it can do that legibly. Otherwise it slides to follow the planted
   heel, which is --east and --south leagues from its corner. It stops at its own edges, unless that
   leaves less than --reach leagues in sight round the heel. It's never so large that the boot's
   circle, which is 14 leagues across, wouldn't fit. */
.sheet {
  --fitted: min(100cqw / 48, 100cqh / 36);
  --league: max(var(--fitted), min(15px, 100cqmin / 15));
  --reach: 0;
  --spare-x: calc(100cqw - 48 * var(--league));
  --spare-y: calc(100cqh - 36 * var(--league));
  position: absolute;
  width: calc(48 * var(--league));
  height: calc(36 * var(--league));
  translate:
    clamp(
      min(var(--spare-x), var(--spare-x) / 2, 100cqw - (var(--east) + var(--reach)) * var(--league)),
      50cqw - var(--east) * var(--league),
      max(0px, var(--spare-x) / 2, (var(--reach) - var(--east)) * var(--league))
    )
    clamp(
      min(var(--spare-y), var(--spare-y) / 2, 100cqh - (var(--south) + var(--reach)) * var(--league)),
      50cqh - var(--south) * var(--league),
      max(0px, var(--spare-y) / 2, (var(--reach) - var(--south)) * var(--league))
    );
}

.sheet.whole {
  --league: var(--fitted);
}

.fit {
  display: none;
  position: absolute;
  right: 0.5rem;
  bottom: 0.5rem;
  background: var(--paper);
  box-shadow: 0 1px 4px #3b2f2566;
}

/* These stages are too small for the whole sheet, at 15px to a league. */
@container (width < 720px) or (height < 540px) {
  .fit {
    display: inline-flex;
  }

  .sheet:not(.whole) {
    --reach: 7.5;
  }
}

/* On these, a button of the usual size could cover part of the boot's circle. That's up to 210px
   across, in the middle, while the button takes 2.5rem of the corner and so grows with the font.
   120px + 10rem, in width or in height, parts them with each font that test/screens.mjs tries. */
@container (width < calc(120px + 10rem)) and (height < calc(120px + 10rem)) {
  .fit {
    right: 2px;
    bottom: 2px;
    width: 30px;
    min-width: 0;
    height: 30px;
    min-height: 0;
    padding: 0;
  }
}

.sheet > svg {
  position: absolute;
  width: 100%;
  height: 100%;
  overflow: visible;
}

.moving {
  will-change: transform;
}

/* The rings are only ever seen while they spread. */
.ripples circle {
  --spread: 1.3;
  fill: none;
  stroke: var(--ink);
  opacity: 0;
}

.splash circle {
  --spread: 2;
  fill: #ffffff66;
  stroke: white;
  stroke-width: 3;
}

.delivery circle {
  --spread: 4;
  stroke: var(--gold);
  stroke-width: 4;
}

@keyframes spread {
  from {
    opacity: 1;
    scale: 0.2;
  }

  to {
    scale: var(--spread);
  }
}

@media (prefers-reduced-motion: no-preference) {
  .sheet {
    transition: translate 0.45s ease-out;
  }

  .ripples circle {
    animation: spread 0.8s ease-out;
  }
}
