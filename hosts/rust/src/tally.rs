//! The counter's state, and the form that it has in a snapshot.

use crate::Result;

/// The counter's state, with the ledger lines that it's holding back.
#[derive(Debug, Default, PartialEq)]
pub struct Tally {
    pub count: u64,
    pub ledger_offset: u64,
    pub held: String,
}

impl Tally {
    pub fn encode(&self) -> String {
        let body = format!("{}\n{}\n{}", self.count, self.ledger_offset, self.held);
        format!("{}\n{body}", header(&body))
    }

    pub fn decode(bytes: &[u8]) -> Result<Tally> {
        Ok(Tally::parse(bytes).ok_or("the counter's snapshot is damaged")?)
    }

    fn parse(bytes: &[u8]) -> Option<Tally> {
        let text = str::from_utf8(bytes).ok()?;
        let (first_line, rest) = text.split_once('\n')?;
        // Before it had checksums, the sample wrote just the body, which begins with a number. A
        // header that doesn't match is never a number, so it's refused below.
        let body = if first_line == header(rest) { rest } else { text };

        let (count, body) = body.split_once('\n')?;
        let (offset, held) = body.split_once('\n')?;
        let (count, ledger_offset) = (count.parse().ok()?, offset.parse().ok()?);
        Some(Tally { count, ledger_offset, held: held.into() })
    }
}

/// The CRC is certain to show one changed byte, and the size to show a cut.
fn header(body: &str) -> String {
    format!("size {} crc32 {:08x}", body.len(), crc32(body.as_bytes()))
}

/// The CRC-32 of zlib.
fn crc32(bytes: &[u8]) -> u32 {
    let shift = |crc: u32, _| (crc >> 1) ^ ((crc & 1) * 0xedb8_8320);
    !bytes.iter().fold(!0, |crc, &byte| (0..8).fold(crc ^ u32::from(byte), shift))
}
