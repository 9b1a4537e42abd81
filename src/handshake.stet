// Sets up a session: contact headers, and then SESS_INIT (RFC 9174, section 4).
import tasks
import server/listener { Connection }
import ./endpoint { Endpoint }
import ./hut { Hut }
import ./messages { Init, Message, TermReason, Unreadable }

pub const max_segment_size = 1 << 20
const keepalive_seconds: u16 = 30
const time_limit = 60s

// The active side is the one that dialed, and speaks first.
pub type Role = active | passive

// What was agreed. The MRUs are the neighbor's.
pub data Terms {
  neighbor: Endpoint,  // `:nowhere` if it gave no ID
  keepalive: Duration?,
  segment_mru: u64,
  transfer_mru: u64,
} where segment_mru > 0

// Returns none if there's to be no session.
pub fn open(edit connection: Connection, here: Hut, role: Role) -> Terms? {
  tasks.limit_waits(time_limit, () => {
    if not exchange_headers(edit connection, role) { return none }
    ours = Message.init(Init {
      keepalive_seconds,
      segment_mru: max_segment_size,
      transfer_mru: u64(here.transfer_mru),
      node_id: "{here.id}".into_bytes(),
    })

    if role is :active { connection.send(ours.encode()) }
    theirs = try read_init(edit connection)
    if role is :passive { connection.send(ours.encode()) }
    agreed = negotiate(here.id, theirs)
    if agreed is none { connection.send(term(:contact_failure).encode()) }
    connection.flush()
    agreed
  })
}

fn exchange_headers(edit connection: Connection, role: Role) -> Bool {
  if role is :active { connection.send(messages.contact_header) }
  header = connection.read_exact(messages.contact_header_size)
  version = messages.contact_version(header) else return false
  if role is :passive {
    connection.send(messages.contact_header)
    if version != messages.version { connection.send(term(:version_mismatch).encode()) }
  }

  version == messages.version
}

// Anything else gets a last reply.
fn read_init(edit connection: Connection) -> Init? {
  loop {
    parsed = messages.parse(connection.buffered(), max_segment_size) catch problem {
      connection.send(last_word(problem).encode())
      return none
    }

    if parsed is some((message, size)) {
      connection.skip(size)
      match message {
        :init(init) => return init
        :term(reason, _) => connection.send(Message.term(reason, true).encode())
        else => {
          connection.send(Message.reject(:unexpected, message.code()).encode())
          connection.send(term(:contact_failure).encode())
        }
      }

      return none
    }

    connection.fill_buffer()
  }
}

// No extension of a session is known here, so a critical one can't be honored.
fn negotiate(own_id: Endpoint, theirs: Init) -> Terms? {
  neighbor: Endpoint = if theirs.node_id.is_empty() {
    :nowhere
  } else {
    (try endpoint.parse(try theirs.node_id.utf8())).node()
  }

  if neighbor == own_id or theirs.segment_mru == 0 { return none }
  if theirs.extensions.any(extension => extension.is_critical) { return none }
  seconds = min(keepalive_seconds, theirs.keepalive_seconds)
  Terms {
    neighbor,
    keepalive: if seconds == 0 { none } else { Duration.from_seconds(seconds) },
    segment_mru: theirs.segment_mru,
    transfer_mru: theirs.transfer_mru,
  }
}

pub fn term(reason: TermReason) -> Message { :term(reason, false) }

// What to say before closing a connection whose input can't be followed.
pub fn last_word(problem: Unreadable) -> Message {
  match problem {
    :unknown_type(code) => :reject(:type_unknown, code)
    :too_large => term(:resource_exhaustion)
    :bad_extensions => term(:contact_failure)
  }
}
