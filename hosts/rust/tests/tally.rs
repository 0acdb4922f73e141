//! Calls the sample's snapshot format directly, to try more damage than runs would have time for.

#[path = "../src/tally.rs"]
mod tally;

use tally::Tally;

type Result<T> = std::result::Result<T, Box<dyn std::error::Error>>;

fn holding(line_count: u64) -> Tally {
    let held = (1..=line_count).map(|n| format!("{n} north-{}\n", n - 1)).collect();
    Tally { count: line_count, ledger_offset: 0, held }
}

#[test]
fn a_snapshot_has_its_size_and_checksum_first() {
    let tally = Tally { count: 4, ledger_offset: 20, held: "3 north-1\n4 south-1\n".into() };
    assert_eq!(tally.encode(), "size 25 crc32 365dafef\n4\n20\n3 north-1\n4 south-1\n");
}

#[test]
fn a_snapshot_reads_back_unless_any_byte_has_any_other_value_or_it_is_cut_short() {
    for tally in [0, 1, 12].map(holding) {
        let written = tally.encode().into_bytes();
        assert_eq!(Tally::decode(&written).unwrap(), tally);

        for at in 0..written.len() {
            assert!(Tally::decode(&written[..at]).is_err(), "cut at {at}");
            for other in (0..=u8::MAX).filter(|&other| other != written[at]) {
                let changed = [&written[..at], &[other], &written[at + 1..]].concat();
                assert!(Tally::decode(&changed).is_err(), "{}", changed.escape_ascii());
            }
        }
    }
}
