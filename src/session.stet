// One connection, from start to end. It's admitted, and then each of its lines is read, paced and
// answered.
import shared_state
import server/listener
import server/slots
import ./admission
import ./club { Club, Shared }
import ./link { Reader }
import ./outboxes { Client, Outboxes }
import ./pacing { Pacer }
import ./requests
import ./words { WordList }

// However the connection ends, even in a panic, this is dropped and its cleanup runs.
unique type Visit { client: Client } cleanup disconnect(client)

fn disconnect(client: Client) {
  shared_state.change(Shared, (club, tx) => club.disconnect(edit tx, client))
}

pub fn handle_connection(edit connection: listener.Connection, list: WordList) {
  // A connection acts only as the client that it was given, and is sent only that client's
  // messages.
  claim before requests.obey(client: who) { Club.connect returned who }
  claim before Outboxes.collect(client: who) { Club.connect returned who }

  address = "{connection.source()}"
  slots.try_run(admission.share, address, () => converse(edit connection, address, list))
    else admission.turn_away(connection.socket)
}

fn converse(edit connection: listener.Connection, address: Str, list: WordList) {
  visit = Visit { client: shared_state.change(Shared, (club, tx) => club.connect(edit tx)) }
  var reader = Reader(visit.client), pacer = Pacer(visit.client, address)
  while link.deliver(edit connection, visit.client) {
    line = reader.next_line(edit connection) else continue
    if not pacer.wait_for_line(edit connection) { return }
    request = requests.parse_or_advise(visit.client, line) else continue
    if not pacer.wait_for_request(edit connection, request) { return }
    requests.answer(visit.client, address, request, list)
  }
}
