// The stall's book, open at its bookmark.
import icons { Icon }
import locale
import ../noon/noon { Report }
import ../saved_morning
import ./bookmark
import ./front { Front }
import ./ledger
import ./potter_page { PotterPage }

pub view Pages() {
  <nav aria-label="The book">
    <button class="plain" on.click={bookmark.close()}>
      <Icon name={icons.arrow_left}/>
      if saved_morning.today is none { "Back to the market" } else { "Back to noon" }
    </button>
    if bookmark.entry is some(entry) {
      <button class="plain" on.click={bookmark.open_potter(entry.name)}>"The potter's page"</button>
    } else if bookmark.potter is not none {
      <button class="plain" on.click={bookmark.open_front()}>"All potters"</button>
    }
  </nav>
  if ledger.damaged > 0 {
    <p class="damage" role="status">
      "{ledger.damaged.with_noun("damaged morning has", "damaged mornings have")} been left out of the book."
    </p>
  }
  if bookmark.entry is some(entry) {
    <Report key={entry.id} morning={entry.morning} entry={entry}>
      view caption() {
        "From the book · "
        <bdi>{ledger.book.spelling_of(entry.name)}</bdi>
        " · {locale.moment_date(entry.signed_at)}"
      }
      <button class="primary" on.click={bookmark.open_potter(entry.name)}>
        "Back to the book"
      </button>
    </Report>
  } else if bookmark.potter is some(potter) {
    <PotterPage key={potter.name} potter={potter}/>
  } else {
    <Front/>
  }
}
