// A shelf for each family, with its vases in the order of their descent.
import widgets/tabs
import ../drawing/frame { vase_frame }
import ../drawing/paths { outline }
import ../drawing/pot { Glaze, Pot, glaze_at }
import ../market/customers { customer_at }
import ../rules/habits { change_in, way_of }
import ../rules/measures { Measure }
import ../rules/morning { Family, Morning }
import ../rules/vase { Vase }
import ./calipers { Calipers }
import ./words

// The calipers stand further out than a shadow does.
const frame_width = frame.width + 20

pub view Shelves(morning: Morning, edit measure: Measure) {
  <tabs.Tabs
    id="measures"
    aria-label="Measure"
    items={Measure.all}
    selected={@measure}
    on.select={@measure = value}
  >
    view label(tab) { {tab.label} }
  </tabs.Tabs>
  <tabs.Panel id="measures">
    <p class="definition">"{words.definition(@measure)} {words.allowance(@measure)}"</p>
    for family in morning.families() {
      <Shelf morning={morning} family={family} measure={@measure}/>
    }
  </tabs.Panel>
  <Strays morning={morning}/>
}

view Shelf(morning: Morning, family: Family, measure: Measure) {
  change = change_in(family, measure)

  <article class="shelf" id="shelf-{family.antique.name}">
    <header>
      <h3>"The {family.antique.title.lower_ascii()} family"</h3>
      match way_of(change, measure) {
        some(way) => <p class="verdict way-{way.name}">
          "{measure.label}: {words.change_text(measure, way, change)}"
        </p>
        none => <p class="verdict">"{measure.label}: held steady"</p>
      }
    </header>
    <ol>
      <Exhibit
        vase={family.original()}
        parent={none}
        glaze={generation_glaze(morning, family, 0)}
        measure={measure}
      >
        "Original"
      </Exhibit>
      for generation, link in family.links {
        customer = customer_at(morning.seed, morning.arrival_at(link.turn))
        <Exhibit
          vase={link.made}
          parent={link.shown}
          glaze={generation_glaze(morning, family, generation + 1)}
          measure={measure}
        >
          "{morning.time_at(link.turn)} for {customer.called}"
        </Exhibit>
      }
    </ol>
  </article>
}

// A vase wears the glaze that it was shown in. The last copy never came back, so it's still clay.
fn generation_glaze(morning: Morning, family: Family, generation: Size) -> Glaze {
  family.links.get(generation).map(link => glaze_at(morning.arrival_at(link.turn))) else :wet_clay
}

view Exhibit(vase: Vase, parent: Vase?, glaze: Glaze, measure: Measure, children: view()) {
  <li>
    <svg viewBox={vase_frame(across: frame_width)} aria-hidden="true">
      <Pot vase={vase} glaze={glaze}/>
      if parent is some(shown) { <path class="parent" d={outline(shown)}/> }
      <Calipers vase={vase} measure={measure}/>
    </svg>
    <p class="tag"><b>{words.amount(measure, measure.of(vase))}</b><small>children()</small></p>
  </li>
}

view Strays(morning: Morning) {
  <aside class="strays">
    <p>"These came by only once, to throw you off the scent. They aren't counted."</p>
    for stray in morning.strays() key stray.1.turn {
      (antique, link) = stray
      <figure>
        <svg viewBox={vase_frame(below_foot: 10, across: frame_width)} aria-hidden="true">
          <Pot vase={link.made} glaze={:wet_clay}/>
          <path class="parent" d={outline(link.shown)}/>
        </svg>
        <figcaption>{antique.title}</figcaption>
      </figure>
    }
  </aside>
}
