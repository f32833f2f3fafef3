// Carries out what a client types, and tells it of any refusal.
import shared_state { Tx }
import ./club { Club, Shared }
import ./command { Command }
import ./game
import ./grid
import ./outboxes { Client, Outboxes }
import ./table { Table }
import ./view
import ./words { WordList }

// Returns none for a blank line or a badly formed one. People make typing mistakes, so that gets
// advice and the connection stays open. The listener itself turns away a browser's request.
pub fn parse_or_advise(client: Client, line: [u8]) -> Command? {
  if line.trim().is_empty() { return none }
  command.parse(line) catch mistake {
    refuse(client, mistake.advice)
    return none
  }
}

pub fn answer(client: Client, address: Str, request: Command, list: WordList) {
  shared_state.change(Shared, (club, tx) => {
    obey(edit club, edit tx, client, address, request, list)
  }) catch e {
    refuse(client, match e {
      club.Refusal(refusal) => refusal.advice
      table.Refusal(refusal) => refusal.advice
      game.Refusal(refusal) => refusal.advice
      grid.Refusal(refusal) => refusal.advice
    })
  }
}

fn refuse(client: Client, advice: Str) {
  shared_state.change(Shared, (club, tx) => club.tell(edit tx, client, "No: {advice}\n"))
}

pub fn obey(
  edit club: Club,
  edit tx: Tx,
  client: Client,
  address: Str,
  request: Command,
  list: WordList,
) {
  claim never panics except [
    Outboxes.post,
    shared_state.Table.at,
    shared_state.Table.put,
    shared_state.Table.remove,
  ]

  // Once a connection has been told goodbye, nothing that it has sent changes anything.
  claim if (old club).outboxes.is_dismissed(client) { identical(club, old club) }

  // A player is sent away only at their own request.
  claim before Club.dismiss(_, _, leaver, _) { leaver == client and request is :quit }

  // Without a key, nothing that a client types can take a seat from somebody else.
  claim request is :rejoin(_) or club.spares_others(old club, client)

  // Nor can it change another table, or move anybody else.
  claim club.spares_tables(old club, client, if request is :rejoin(guess) { guess } else { none })
  claim club.moves_only(old club, client)

  // Nobody at another table hears of it.
  claim if (old club).is_connected(client) { club.tells_only_table_of(old club, client) }

  // The game is only ever changed in this client's name, and as it asked.
  claim before Table.play(_, _, _, _, player, move) { player == client and request == :move(move) }
  claim before Table.leave(_, _, _, player) { player == client and request is :leave }
  claim before Table.rejoin(_, _, _, player, guess) {
    player == client and request == :rejoin(guess)
  }

  claim before Table.join(_, _, _, player, name) { player == client and request == :join(name) }

  // Nobody speaks for somebody else. Talking changes no seat, game or clock, and cuts nobody off.
  claim before Table.say(_, _, _, speaker, remark) { speaker == client and request == :say(remark) }
  claim if request is :say(_) {
    club.plays_as(old club) and club.outboxes.endangers_nobody((old club).outboxes)
  }

  if club.outboxes.is_dismissed(client) { return }
  match request {
    :join(name) => club.join(edit tx, client, name)
    :rejoin(guess) => club.rejoin(edit tx, client, guess)
    :leave => club.leave(edit tx, client)
    :start => club.start(edit tx, client)
    :move(move) => club.play(edit tx, list, client, move)
    :board => club.tell(edit tx, client, view.position(club.table_of(client).latest_game()))
    :owls => club.tell(edit tx, client, view.readings(club.table_of(client).latest_game()))
    :paid => club.tell(edit tx, client, view.all_payments(club.table_of(client).latest_game()))
    :open(name, side) => club.open(edit tx, client, address, name, side)
    :go(name) => club.go(edit tx, client, name)
    :tables => club.tell(edit tx, client, club.listing(client))
    :say(remark) => club.say(edit tx, client, remark)
    :check(word) => {
      verdict = if list.has(word) { "is" } else { "isn't" }
      club.tell(edit tx, client, "{word.upper_ascii()} {verdict} in the word list.\n")
    }
    :help => club.tell(edit tx, client, command.help)
    :quit => club.dismiss(edit tx, client, "Goodbye.\n")
  }
}
