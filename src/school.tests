// A small school for scenes to begin with.
import calls { Seen }
import server/scenarios { TestClient }
import ../share/figures { Figure }
import ../share/sketches { left, promenade, right, sketch }
import ./account { joined, signed_in }
import ./people { invited }
import ./syllabus

// Tess is a teacher, and Sam is a student.
pub data School { head: TestClient, tess: TestClient, sam: TestClient }

pub fn open_school() -> School {
  head = signed_in("head")
  waltz = [
    sketch("Natural Turn", right, right, beats: 6),
    sketch("Right Change", right, left),
    sketch("Left Change", left, right),
    sketch("Whisk", left, promenade),
    sketch("Chassé", promenade, right),
    sketch("Weave", promenade, right, beats: 6, level: :silver),
  ]
  for figure in waltz { _ = head.send(Server.syllabus.add(:waltz, figure.details())) }

  School { head, tess: invited("tess", :teacher).0, sam: joined("sam") }
}

pub fn School.figure(self, name: Str) -> Figure {
  listed = @head.send(Server.syllabus.list())
  listed.first_where(it => it.name == name) else panic("there's no such figure")
}

pub fn School.withdraw(self, name: Str) {
  @head.send(Server.syllabus.withdraw(Seen.of(@figure(name)), "It has left the medal tests."))
}
