import icons { Icon }
import router
import widgets/dialog
import widgets/toasts
import widgets/tooltips
import ./desk
import ./safekeeping { RegisterMenu, RegisterNotice }

pub view Layout(children: view()) {
  <div class="shell">
    <header>
      <a class="brand" href="/"><Icon name={icons.bus}/>"Reader Book"</a>
      <nav>
        <SectionLink to="/" name="trips"><Icon name={icons.route}/>"Trip"</SectionLink>
        <SectionLink to="/households" name="households">
          <Icon name={icons.users}/>"Readers"
        </SectionLink>
        <SectionLink to="/books" name="books"><Icon name={icons.library}/>"Books"</SectionLink>
        <SectionLink to="/stops" name="stops"><Icon name={icons.signpost}/>"Stops"</SectionLink>
        <SectionLink to="/outlook" name="outlook">
          <Icon name={icons.hourglass}/>"Running low"
        </SectionLink>
      </nav>
      <div class="row tools">
        <button
          class="ghost icon"
          aria-label="Undo"
          data-tip="Undo"
          disabled={not desk.can_undo}
          on.click={desk.step_back()}
        >
          <Icon name={icons.undo_2}/>
        </button>
        <button
          class="ghost icon"
          aria-label="Redo"
          data-tip="Redo"
          disabled={not desk.can_redo}
          on.click={desk.step_forward()}
        >
          <Icon name={icons.redo_2}/>
        </button>
        <RegisterMenu/>
      </div>
    </header>
    <main class="flow"><RegisterNotice/> children()</main>
    <dialog.ConfirmDialog/>
    <toasts.ToastList/>
    <tooltips.Tooltips/>
  </div>
}

// `name` is the first segment of the addresses in that section.
view SectionLink(to: Href, name: Str, children: view()) {
  section = router.segments().first() else "trips"

  <a href={to} aria-current={if section == name { "page" }}>
    children()
  </a>
}

pub view NotFound(what: Str) {
  <title>"Not found · Reader Book"</title>
  <div class="empty">
    <h1>"There's no such {what}"</h1>
    <p>"It may have been removed. " <a href="/">"Go to the next trip"</a></p>
  </div>
}
