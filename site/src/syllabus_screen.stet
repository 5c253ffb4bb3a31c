// The figures that the school teaches.
import ../../src/syllabus
import ./layout { Shell }

view SyllabusScreen() at "/" in Shell {
  live figures = await Server.syllabus.list()

  <main class="flow">
    <h1>"Syllabus"</h1>
    if @figures.is_empty() { <p class="empty">"There are no figures yet."</p> }
    <ul class="list">
      for figure in @figures { <li>{figure.name}</li> }
    </ul>
  </main>
}
