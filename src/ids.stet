// The ids that a move gives to what it creates on the new server. They're worked out afresh each
// time, so a repeated call or a second run finds the same message and doesn't add another.
import codec
import sha256

// The move of one old mailbox. All of its ids share a prefix, which tells them from everything else
// on the new server, including what was moved there from another mailbox.
pub type Owner { prefix: Text }
  claim is_from_a_move(@prefix)

// 64 bits of the hash of a mailbox's id.
pub spec fn tag_of(mailbox_id: Str) -> [u8] { sha256.sha256(mailbox_id)[..8] }

pub fn Owner.new(mailbox_id: Str) -> Owner {
  Owner { prefix: "moved-{codec.hex(sha256.sha256(mailbox_id)[..8])}-" }
}

pub fn Owner.owns(self, id: Str) -> Bool { id.starts_with(@prefix) }

// Whether any mailbox's move could have made this id.
pub fn is_from_a_move(id: Str) -> Bool {
  id.size >= 23
    and id.bytes[..6] == "moved-".bytes
    and id.bytes[6..22].all(c => c is '0'..='9' | 'a'..='f')
    and id.bytes[22] == '-'
}

// Nothing but the contents goes into this, so true copies get one id wherever they're filed.
pub fn Owner.message_id(self, contents: [u8]) -> Text {
  claim @owns(result)

  @prefix + codec.hex(sha256.sha256(contents))
}

pub fn Owner.label_id(self, folder_id: Str) -> Text {
  claim @owns(result)

  @prefix + codec.hex(folder_id)
}

pub proof fn folders_never_share_a_label(owner: Owner, a: Str, b: Str) {
  claim if owner.label_id(a) == owner.label_id(b) { a == b }
}

pub proof fn only_equal_hashes_share_a_message(owner: Owner, a: [u8], b: [u8]) {
  claim (owner.message_id(a) == owner.message_id(b)) == (sha256.sha256(a) == sha256.sha256(b))
}

// Every id is rejected unless it starts with "moved-", this mailbox's tag and a dash.
pub proof fn only_tagged_ids_are_owned(mailbox_id: Str, id: Str) {
  claim Owner(mailbox_id).owns(id)
    == (id.size >= 23
      and id.bytes[..6] == "moved-".bytes
      and id.bytes[6..22] == codec.hex(tag_of(mailbox_id)).bytes
      and id.bytes[22] == '-')
}

// So one mailbox's move never touches what another's created.
pub proof fn no_id_has_two_owners(a: Str, b: Str, id: Str) {
  claim if Owner(a).owns(id) and Owner(b).owns(id) { tag_of(a) == tag_of(b) }
}

pub proof fn every_move_is_recognized(owner: Owner, id: Str) {
  claim if owner.owns(id) { is_from_a_move(id) }
}
