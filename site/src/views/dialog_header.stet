import icons { Icon }

// A dialog's title and its Close button. Any other buttons go between them.
pub view DialogHeader(
  title: Str,
  detail: Str,
  starts_on_close: Bool = false,
  children: view() = view() {},
  on.close,
) {
  <header>
    <hgroup><h2>{title}</h2><p>{detail}</p></hgroup>
    children()
    <button class="ghost icon" aria-label="Close" autofocus={starts_on_close} on.click={on.close()}>
      <Icon name={icons.x}/>
    </button>
  </header>
}
