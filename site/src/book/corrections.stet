// The buttons that correct one morning. Their questions go when they do, as when another tab
// removes that morning or opens the stall.
import locale
import widgets/dialog
import ../rules/book { Entry }
import ../rules/refusal { Refusal }
import ./ledger
import ./name_dialog { NameDialog }

pub view Move(entry: Entry, number: Int) {
  var is_asking = false
  var refusal: Refusal? = none

  fn move_to(typed: Str) {
    ledger.move(entry.id, typed) catch why {
      @refusal = why
      return
    }

    @is_asking = false
  }

  <button
    class="small ghost"
    aria-label="Move morning {number}"
    on.click={(@is_asking, @refusal) = (true, none)}
  >
    "Move"
  </button>
  if @is_asking {
    <NameDialog
      title="Move it to another name"
      detail="{signing_of(entry)} It keeps that date."
      accept="Move it"
      refusal={@refusal}
      on.answer={move_to(value)}
      on.close={@is_asking = false}
    />
  }
}

pub view Remove(entry: Entry, number: Int) {
  var is_asking = false
  var refusal: Refusal? = none

  task ask {
    run while @is_asking

    detail =
      "{signing_of(entry)} Its vases will leave the book, and no longer count toward a habit."
    if await dialog.confirm(
      "Remove this morning?",
      detail: detail,
      accept: "Remove it",
      is_destructive: true,
    ) {
      ledger.remove(entry.id) catch why { @refusal = why }
    }

    @is_asking = false
  }

  <button
    class="small ghost"
    aria-label="Remove morning {number}"
    on.click={(@is_asking, @refusal) = (true, none)}
  >
    "Remove"
  </button>
  if @refusal is some(why) { <small class="danger" role="alert">{why.reason}</small> }
}

fn signing_of(entry: Entry) -> Text { "It was signed on {locale.moment_date(entry.signed_at)}." }
