// The first screen, which is the desk for staff, and their own complaints for a buyer.
import ../../src/account
import ../../src/complaints
import ./desk { Desk, Tray }
import ./layout { Shell }
import ./own_complaints { OwnComplaints }

view HomeScreen(edit tray: Tray = :to_do) at "/" in Shell {
  live me = await Server.account.me()
  live listed = await Server.complaints.list()

  if @me.is_staff {
    <Desk listed={@listed} tray={edit @tray}/>
  } else {
    <OwnComplaints listed={@listed}/>
  }
}
