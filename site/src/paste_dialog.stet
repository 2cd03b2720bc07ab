// The dialog that takes a pasted list, whether of questions or of scores.
import widgets/dialog

// Its children say how to lay the list out. If `on.paste` fails, the text stays, and an error that
// names the field "pasted" is shown under it. A secret list isn't kept on the device, so a reload
// loses it.
pub view PasteDialog(
  paper_id: Text,
  title: Str,
  label: Str,
  example: Str,
  accept: Str,
  is_secret: Bool,
  children: view(),
  on.paste: Text,
  on.close,
) {
  fn paste(pasted: Text) { await on.paste(pasted) }

  <dialog.Dialog aria-label={title} on.close={on.close()}>
    <form key={paper_id} data-never-store={if is_secret { "" }} on.submit={await paste(form)}>
      <h2>{title}</h2>
      <p class="muted">children()</p>
      <div>
        <label>
          {label}
          <textarea name="pasted" rows="8" placeholder={example} required autofocus></textarea>
        </label>
      </div>
      <footer>
        <button type="button" on.click={on.close()}>"Cancel"</button>
        <button class="primary">{accept}</button>
      </footer>
    </form>
  </dialog.Dialog>
}
