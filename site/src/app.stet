import ./drawing/pot { Pot, glaze_at }
import ./rules/antiques { Antique }

view Page() {
  <main>
    <h1>"The Vase You Remember"</h1>
    for i, antique in Antique.all key i {
      <svg
        class="antique-{i}"
        viewBox="-160 -420 320 430"
        width="200"
        role="img"
        aria-label={antique.title}
      >
        <Pot vase={antique.vase()} glaze={glaze_at(i)}/>
      </svg>
    }
  </main>
}
