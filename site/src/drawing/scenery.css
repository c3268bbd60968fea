.scenery, .dawn, .haze, svg { position: absolute; inset: 0; width: 100%; height: 100% }

/* In the stall's grid, the square fills the rows between the header and the counter. */
.scenery { z-index: -1; grid-row: 2 / -2; background: linear-gradient(#9fd0e3, #e9f3ea 75%) }
.dawn { background: linear-gradient(#f3cdb4, #fdeccb 70%); transition: opacity 1.5s }
.sun { fill: #fffbe6; transition: transform 1.5s }

/* The haze keeps the square from competing with a vase's outline. */
.haze { background: radial-gradient(ellipse 60vh 85% at 50% 78%, #fdf4e2f0 42%, #fdf4e21a) }

.awning {
  --stripe: clamp(2rem, 5vw, 4rem);
  position: absolute;
  inset: 0 0 auto;
  height: calc(var(--stripe) * 0.75);
  background:
    radial-gradient(ellipse 26% 80% at 25% 20%, #b9432f 97%, #0000),
    radial-gradient(ellipse 26% 80% at 75% 20%, var(--paper) 97%, #0000);
  background-size: calc(var(--stripe) * 2) 100%;
  filter: drop-shadow(0 4px 4px #4a2a1440);
}
