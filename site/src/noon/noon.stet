// The last screen, where the secret comes out.
import icons { Icon }
import ../book/bookmark
import ../book/ledger
import ../book/signature { Signature }
import ../rules/book { Entry }
import ../rules/habits { drifts_of }
import ../rules/ideal { ideal_of }
import ../rules/measures { Measure }
import ../rules/morning { Morning }
import ../start_over
import ./convergence { Convergence }
import ./findings { Findings }
import ./parade { Parade }
import ./shelves { Shelves }

pub view Noon(morning: Morning) {
  live entry = ledger.book.entry_for(morning)

  <Report morning={morning} entry={@entry}>
    view caption() { "12:00 · The stall is closed" }
    if not ledger.is_empty {
      <button on.click={bookmark.open_front()}>
        <Icon name={icons.book_open}/>"Open the book"
      </button>
    }
    <p>"Now pass it to a friend, and don't tell them."</p>
    <button class.primary={@entry is not none} on.click={start_over.ask()}>
      "Start another morning"
    </button>
  </Report>
}

// The whole of a noon, today's or one from the book. The children go at its foot.
pub view Report(morning: Morning, entry: Entry?, caption: view(), children: view()) {
  live families = morning.families()
  live drifts = drifts_of(morning)
  live signer = if entry is some(signed) { ledger.book.potter(signed.name) } else { none }
  live long_run = @signer?.findings() else []
  live returns = @families.sum(family => family.links.size - 1)

  // The shelves open on the strongest habit.
  var measure = @drifts[0].measure

  fn show_on_shelves(chosen: Measure) {
    @measure = chosen
    Window.scroll_to("shelves")
  }

  <main class="noon">
    <header class="banner centered">
      <p class="eyebrow">caption()</p>
      <h1 tabindex="-1" autofocus>"You've been copying yourself."</h1>
      <p class="secret">
        "{@returns} of the {morning.customers()} vases that you were shown were your own. "
        "Each came back with a coat of glaze, in exactly the shape that you gave it."
      </p>
      <Parade morning={morning}/>
    </header>
    <section class="chapter" id="shelves">
      <h2>"The family trees"</h2>
      <p>"Each vase is your memory of the one to its left, whose outline is dashed over it."</p>
      <Shelves morning={morning} measure={edit @measure}/>
    </section>
    <section class="chapter">
      <h2>"Your habits"</h2>
      <p>
        "One family can wander by chance. It's only a habit if most of them drifted the same way."
      </p>
      <Findings
        families={@families}
        drifts={@drifts}
        long_run={@long_run}
        on.show={show_on_shelves(value)}
      />
    </section>
    if ideal_of(@families) is some(ideal) {
      <section class="chapter">
        <h2>"The vase you remember"</h2>
        <p>
          "Memory fills its gaps with what it expects a vase to be. "
          "Here's the average of every family's last copy: a vase that nobody asked you for."
        </p>
        <Convergence families={@families} drifts={@drifts} ideal={ideal}/>
      </section>
    }
    <footer class="banner centered">
      <Signature morning={morning} entry={entry}/>
      children()
    </footer>
  </main>
}
