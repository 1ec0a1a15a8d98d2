// How an address is saved, and how those that earlier releases saved are read. Keys are saved, so a
// change to `key_of` needs a new version here. Each upgrade takes the steps of `key_of` that its
// version added.
part of addresses

// Version 4 joined letters in a row, and took four more characters for apostrophes.
pub Address is store.Row {
  written as "text"
  version = 4
  fn upgrade(take old: AddressV3) -> Address {
    // The saved key is used if it can be, since `without_number_of` may have changed the text.
    has_new_apostrophe = old.written.chars.any(c => c is '‘' | 'ʼ' | '´' | '`')
    key = if has_new_apostrophe {
      key_of(old.written)
    } else {
      without_unit_labels(with_letters_joined(old.key))
    }

    Address { key, written: old.written }
  }
}

data AddressV3 { written: Text, key: AddressKey }

// Version 3 dropped Apt and Unit before a number.
pub AddressV3 is store.Row {
  written as "text"
  version = 3
  fn upgrade(take old: AddressV2) -> AddressV3 {
    AddressV3 { key: without_unit_labels(old.key), written: old.written }
  }
}

data AddressV2 { written: Text, key: AddressKey }

// Version 2 divided words more finely, so "Apt.2" no longer became "apt2".
pub AddressV2 is store.Row {
  written as "text"
  version = 2
  fn upgrade(take old: AddressV1) -> AddressV2 {
    // The old key has lost those divisions, so it's dropped, and the text is divided again.
    AddressV2 { key: abbreviated(plain_words(old.text)), written: old.text }
  }
}

data AddressV1 { text: Text, key: AddressKey }

pub AddressV1 is store.Row

// Early releases looked for the caller's own number only in ASCII digits, so they saved it in
// others. If it's grouped like a house's, `text` wouldn't hide it, so `Complaint.upgrade` does.
pub fn Address.without_number_of(self, complainant: Complainant) -> Address {
  if @written.is_ascii() {
    self
  } else {
    Address { ..self, written: complainant.hide_in(@written) }
  }
}
