//! Keeps the committed output in ledger.txt.

use crate::folder::Folder;
use crate::Result;
use std::fs::{self, File};
use std::io::{Seek, SeekFrom, Write};
use std::path::PathBuf;

const WRONG_LEDGER: &str = "ledger.txt doesn't match the latest checkpoint";

pub struct Ledger<'a> {
    root: &'a Folder,
}

impl Ledger<'_> {
    pub fn new(root: &Folder) -> Ledger<'_> {
        Ledger { root }
    }

    /// Fails unless publishing these lines would leave the ledger with exactly `count`.
    pub fn check(&self, offset: u64, lines: &str, count: u64) -> Result<()> {
        let path = self.path()?;
        let ledger = if path.try_exists()? { fs::read(path)? } else { vec![] };
        let (released, rest) = ledger.split_at_checked(offset.try_into()?).ok_or(WRONG_LEDGER)?;
        let line_ends = released.iter().chain(lines.as_bytes()).filter(|&&byte| byte == b'\n');
        if rest.len() > lines.len() || line_ends.count() as u64 != count {
            return Err(WRONG_LEDGER.into());
        }
        Ok(())
    }

    /// Writes at a fixed place in the ledger, so it's safe to repeat after a crash.
    pub fn publish(&self, offset: u64, lines: &str) -> Result<()> {
        let mut ledger =
            File::options().create(true).write(true).truncate(false).open(self.path()?)?;
        if ledger.metadata()?.len() < offset {
            return Err(WRONG_LEDGER.into());
        }
        ledger.seek(SeekFrom::Start(offset))?;
        ledger.write_all(lines.as_bytes())?;
        ledger.sync_all()?;
        self.root.sync()
    }

    fn path(&self) -> Result<PathBuf> {
        self.root.refuse_link("ledger.txt".into())
    }
}
