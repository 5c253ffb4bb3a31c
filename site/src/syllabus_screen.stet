// The figures that the school teaches.
import ./layout { Layout }
import ../../src/syllabus

view SyllabusScreen() at "/" in Layout {
  live syllabus = await Server.syllabus.list()

  <header>
    <h1>"Syllabus"</h1>
    <button on.click={Server.sign_out("/")}>"Sign out"</button>
  </header>
  if @syllabus.is_empty() { <p class="empty">"There are no figures yet."</p> }
  <ul class="list">
    for figure in @syllabus { <li>{figure.name}</li> }
  </ul>
}
