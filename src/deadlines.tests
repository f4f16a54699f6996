import server/scenarios
import ./desk { first_offer }
import ./journey { turn_has_ended }
import ./main { play }
import ./people { invited }
import ./studio { details, house, sent_out, skip_days }

test "a turn that has run out stays over if the server's clock is set back" with scenarios {
  play(() => {
    ((ann, _), alder, birch) = (invited("ann"), house("Alder"), house("Birch"))
    _ = sent_out(ann, details("Candles"), [alder.id, birch.id])
    seen = first_offer(alder.editor)
    skip_days(10)
    skip_days(-1)
    expect alder.editor.send(Server.desk.buy(seen)) fails e and e.message == turn_has_ended
    birch.editor.send(Server.desk.buy(first_offer(birch.editor)))
  })
}
