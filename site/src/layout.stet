// The frame around every screen.
import icons { Icon }
import router
import widgets/dialog
import widgets/toasts
import ./forms/all { OpenForm, OpenSheet }
import ./parts/banner { Banner }

pub view Layout(children: view()) {
  <div class="shell">
    <header>
      <a class="brand" href="/"><img src="/egg.svg" alt=""/>"Duck Egg Log"</a>
      <nav>
        <NavLink href="/" section="" icon={icons.sunrise}>"Today"</NavLink>
        <NavLink href="/trays" section="trays" icon={icons.egg}>"Trays"</NavLink>
        <NavLink href="/calendar" section="calendar" icon={icons.calendar_days}>"Calendar"</NavLink>
        <NavLink href="/flocks" section="flocks" icon={icons.bird}>"Flocks"</NavLink>
        <NavLink href="/settings" section="settings" icon={icons.settings}>"Settings"</NavLink>
      </nav>
    </header>
    <main class="flow"><Banner/> children()</main>
  </div>
  <OpenForm/>
  <OpenSheet/>
  <dialog.ConfirmDialog/>
  <toasts.ToastList/>
}

view NavLink(section: Str, icon: icons.Drawing, children: view(), ...a) {
  <a aria-current={if (router.segments().first() else "") == section { "page" }} ...>
    <Icon name={icon}/>
    children()
  </a>
}

pub view NotFound(what: Str) {
  <title>"Not found · Duck Egg Log"</title>
  <div class="empty">
    <Icon name={icons.egg_off}/>
    <h1>"There's no such {what}"</h1>
    <a class="button" href="/">"Go to Today"</a>
  </div>
}
