// The first screen, which depends on what the person is to the studio.
import icons
import ../../src/account
import ./board_view { BoardView }
import ./desk_view { DeskView }
import ./parts { Empty }
import ./shell { Shell }

view Home() at "/" in Shell {
  live me = await Server.account.me()

  if @me.role is :newcomer {
    <Empty icon={icons.hourglass} title="Welcome, {@me.name}">
      <p>"Ask the studio to add you as a writer, or as an editor at your publisher."</p>
      <p>"This page will change as soon as they have."</p>
    </Empty>
  } else if @me.role is :editor {
    <DeskView publisher={@me.publisher_name}/>
  } else {
    <BoardView is_admin={@me.role is :admin}/>
  }
}
