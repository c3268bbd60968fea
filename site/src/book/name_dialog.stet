// Asks for a potter's name, new or old. None is chosen to begin with.
import text_search
import widgets/combobox
import widgets/dialog
import ../rules/names { is_blank }
import ../rules/refusal { Refusal }
import ./ledger

pub view NameDialog(
  title: Str,
  detail: Str,
  accept: Str,
  refusal: Refusal?,
  on.answer: Text,
  on.close,
) {
  var typed = ""
  live earlier = ledger.potters
    .map(potter => Text(potter.name))
    .filter(name => not is_blank(name) and text_search.contains(name, @typed.trim()))

  <dialog.Dialog class="naming" aria-labelledby="naming-title" on.close={on.close()}>
    <form on.submit={on.answer(@typed)}>
      <h2 id="naming-title">{title}</h2>
      <p>{detail}</p>
      if refusal is some(why) { <p class="refusal" role="alert">{why.reason}</p> }
      <label for="potter-name">"Potter's name"</label>
      <div class="line">
        <combobox.Combobox
          id="potter-name"
          autofocus
          aria-describedby="naming-hint"
          text={@typed}
          options={@earlier}
          no_options=""
          popup_label="Earlier names"
          on.input={@typed = value}
          on.pick={@typed = value}
        >
          view row(name) { {name} }
        </combobox.Combobox>
        <button class="primary">{accept}</button>
      </div>
      <small id="naming-hint">
        "Up to 20 characters."
        if not ledger.potters.is_empty() { " Type a new name, or pick an earlier one." }
      </small>
      <button type="button" class="cancel" on.click={on.close()}>"Cancel"</button>
    </form>
  </dialog.Dialog>
}
