import test_tabs
import server/scenarios { anonymous }
import ./account { joined }
import ./main { play }

test "a new school's syllabus is empty, and a visitor can't read it" with scenarios, test_tabs {
  play(() => {
    expect joined("sam").open_tab("/").is_visible("There are no figures yet.")
    expect anonymous().send(Server.syllabus.list()) fails e and e.kind is :signed_out
  })
}
