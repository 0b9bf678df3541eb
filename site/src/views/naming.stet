// Asks for a piece of lace's name, as it's lifted or renamed.
import widgets/dialog
import ../rules/lace { is_too_long, longest_name, untitled }

pub view NameDialog(title: Str, name: Str, accept: Str, children: view(), on.name: Text, on.close) {
  var typed: Text = name

  <dialog.Dialog class="naming" aria-label={title} on.close={on.close()}>
    <h2>{title}</h2>
    children()
    <form on.submit={on.name(@typed)}>
      <label>
        "Name"
        <input value={edit @typed} placeholder={untitled} autocomplete="off" autofocus/>
      </label>
      <p class="hint" role="status">
        if is_too_long(@typed) { "Only the first {longest_name} characters will be kept." }
      </p>
      <footer>
        <button type="button" on.click={on.close()}>"Cancel"</button>
        <button class="primary">{accept}</button>
      </footer>
    </form>
  </dialog.Dialog>
}
