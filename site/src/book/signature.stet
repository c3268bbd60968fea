// Offers to sign this morning into the book, or says who did.
import icons { Icon }
import locale
import ../rules/book { Entry }
import ../rules/morning { Morning }
import ../rules/refusal { Refusal }
import ./ledger
import ./name_dialog { NameDialog }

pub view Signature(morning: Morning, entry: Entry?) {
  // This takes the focus when the button goes.
  <div class="signature" id="signature" tabindex="-1">
    match entry {
      some(signed) => <p>
        "Signed by "
        <bdi>{ledger.book.spelling_of(signed.name)}</bdi>
        " on {locale.moment_date(signed.signed_at)}"
      </p>
      none => <Offer morning={morning}/>
    }
  </div>
}

view Offer(morning: Morning) {
  var is_asking = false
  var refusal: Refusal? = none

  fn sign(typed: Str) {
    ledger.sign(morning, typed) catch why { @refusal = why }
  }

  <button class="primary" on.click={(@is_asking, @refusal) = (true, none)}>
    <Icon name={icons.feather}/>"Sign the book"
  </button>
  if @is_asking {
    <NameDialog
      title="Whose morning was this?"
      detail="The book keeps it in this browser, and shows which of your habits last."
      accept="Sign"
      refusal={@refusal}
      on.answer={sign(value)}
      on.close={@is_asking = false}
    />
  }
}
