.stage {
  position: relative;
  container-type: inline-size;
}

.scene {
  position: relative;
  overflow: hidden;
  border-radius: var(--panel-radius);
  background: #1b2638;
}

.concrete,
.sensor,
.air,
.legend {
  position: absolute;
  margin: 0;
}

.concrete {
  outline: 1px solid #0009;
}

.concrete :global(canvas) {
  display: block;
  width: 100%;
  height: 100%;
}

.sensor {
  width: clamp(8px, 1.4cqw, 14px);
  aspect-ratio: 1;
  translate: -50% -50%;
  border: 2px solid #0c111b;
  border-radius: 50%;
  background: var(--sensor);
  box-shadow: 0 0 0 1.5px #fff;
}

.tag,
.air {
  padding: 0.15em 0.55em;
  border-radius: 0.45em;
  background: #0c111be0;
  font-size: clamp(10px, 1.6cqw, 16px);
  font-variant-numeric: tabular-nums;
  white-space: nowrap;
}

.tag {
  position: absolute;
  top: calc(100% + 0.55em);
  left: 50%;
  translate: -50%;
}

.tag small {
  color: var(--sensor);
  font-size: 0.9em;
}

.sensor-side .tag {
  top: 50%;
  left: calc(100% + 0.7em);
  translate: 0 -50%;
}

.failed {
  background: #0c111b;
  animation: blink 1s steps(2, jump-none) infinite;
}

.failed b {
  color: var(--gap);
}

@media (prefers-reduced-motion: reduce) {
  .failed {
    animation: none;
  }
}

@keyframes blink {
  to {
    box-shadow: 0 0 0 5px var(--gap);
  }
}

.air {
  top: 1.4cqw;
  left: 1.4cqw;
}

/* These are the colors of the scale in heat_image.stet. */
.legend {
  right: 17.4%;
  bottom: 1.3%;
  display: flex;
  justify-content: space-between;
  width: 28%;
  padding-top: 0.8em;
  background: linear-gradient(90deg, #27348b, #2f6db5, #5fb0cf, #b9e0d8, #fbe79a, #f9a64a, #e2522e, #a3122f, #5c0a33)
    top / 100% 0.6em no-repeat;
  font-size: clamp(7px, 1.25cqw, 13px);
  line-height: 1.2;
}

.brief {
  position: absolute;
  top: 1.4cqw;
  left: 50%;
  width: max-content;
  max-width: 66%;
  margin: 0;
  padding: 0.4em 0.9em;
  translate: -50%;
  border-radius: 0.6em;
  background: #0c111be0;
  font-size: clamp(13px, 1.6cqw, 16px);
  line-height: 1.35;
  text-align: center;
}

@container (max-width: 760px) {
  .brief {
    position: static;
    width: auto;
    max-width: none;
    margin-top: 8px;
    translate: none;
  }
}

@container (max-width: 620px) {
  .tag {
    padding-inline: 0.35em;
    line-height: 1.15;
    text-align: center;
  }

  .tag small {
    display: block;
  }

  .sensor-top .tag {
    top: auto;
    bottom: calc(100% + 0.55em);
  }

  .sensor-side .tag {
    left: calc(100% + 0.3em);
  }

  .sensor-core .tag {
    top: 50%;
    right: calc(100% + 0.6em);
    left: auto;
    translate: 0 -50%;
  }
}
