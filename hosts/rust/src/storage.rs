//! Keeps each checkpoint in a folder, and the committed output in ledger.txt.

use crate::Result;
use std::fs::{self, File, TryLockError};
use std::io::{ErrorKind, Seek, SeekFrom, Write};
use std::path::{Path, PathBuf};
use stet_aligner::{Manifest, Stage, Stored};

const WRONG_LEDGER: &str = "ledger.txt doesn't match the latest checkpoint";

pub struct Storage {
    root: PathBuf,
    /// Keeps other runs out. The system releases it however this one ends.
    _lock: File,
}

impl Storage {
    pub fn open(root: PathBuf) -> Result<Storage> {
        fs::create_dir_all(&root)?;
        let lock = File::open(&root)?;
        match lock.try_lock() {
            Ok(()) => Ok(Storage { root, _lock: lock }),
            Err(TryLockError::WouldBlock) => {
                Err(format!("another run is using {}", root.display()).into())
            }
            Err(TryLockError::Error(error)) => Err(error.into()),
        }
    }

    pub fn list(&self, stages: &[Stage]) -> Result<Stored> {
        let mut stored = Stored::default();
        for entry in fs::read_dir(&self.root)? {
            let entry = entry?;
            let Ok(checkpoint) = entry.file_name().to_string_lossy().parse() else { continue };
            if entry.path() != self.folder(checkpoint) {
                continue; // A name such as 007 isn't one of ours.
            }
            check_contents(&entry.path(), stages)?;
            stored.checkpoints.push(checkpoint);

            // The last run may have crashed between renaming a manifest and syncing its folder.
            File::open(self.folder(checkpoint))?.sync_all()?;
            let manifest = self.folder(checkpoint).join("manifest");
            if manifest.try_exists()? {
                stored.manifests.push(Manifest::decode(&fs::read(manifest)?)?);
            }
        }
        Ok(stored)
    }

    pub fn read(&self, checkpoint: u64, name: &str) -> Result<String> {
        Ok(fs::read_to_string(self.folder(checkpoint).join(name))?)
    }

    /// Writes a file durably. A crash leaves all of it or none.
    pub fn write(&self, checkpoint: u64, name: &str, text: &str) -> Result<()> {
        let folder = self.folder(checkpoint);
        fs::create_dir_all(&folder)?;
        let draft = folder.join(format!("{name}.draft"));
        let mut file = File::create(&draft)?;
        file.write_all(text.as_bytes())?;
        file.sync_all()?;
        fs::rename(draft, folder.join(name))?;
        File::open(folder)?.sync_all()?;
        Ok(File::open(&self.root)?.sync_all()?)
    }

    /// Fails unless publishing these lines would leave the ledger with exactly `count`.
    pub fn check_ledger(&self, offset: u64, lines: &str, count: u64) -> Result<()> {
        let ledger = if self.ledger().try_exists()? { fs::read(self.ledger())? } else { vec![] };
        let (released, rest) = ledger.split_at_checked(offset.try_into()?).ok_or(WRONG_LEDGER)?;
        let line_ends = released.iter().chain(lines.as_bytes()).filter(|&&byte| byte == b'\n');
        if rest.len() > lines.len() || line_ends.count() as u64 != count {
            return Err(WRONG_LEDGER.into());
        }
        Ok(())
    }

    /// Writes at a fixed place in the ledger, so it's safe to repeat after a crash.
    pub fn publish(&self, offset: u64, lines: &str) -> Result<()> {
        let mut ledger =
            File::options().create(true).write(true).truncate(false).open(self.ledger())?;
        if ledger.metadata()?.len() < offset {
            return Err(WRONG_LEDGER.into());
        }
        ledger.seek(SeekFrom::Start(offset))?;
        ledger.write_all(lines.as_bytes())?;
        ledger.sync_all()?;
        Ok(File::open(&self.root)?.sync_all()?)
    }

    pub fn delete(&self, checkpoint: u64) -> Result<()> {
        let folder = self.folder(checkpoint);
        if_present(fs::remove_file(folder.join("manifest")))?;
        if_present(fs::remove_dir_all(folder))
    }

    fn ledger(&self) -> PathBuf {
        self.root.join("ledger.txt")
    }

    fn folder(&self, checkpoint: u64) -> PathBuf {
        self.root.join(checkpoint.to_string())
    }
}

/// A checkpoint's folder will be deleted whole, so it may hold only a manifest and snapshots.
fn check_contents(folder: &Path, stages: &[Stage]) -> Result<()> {
    let refuse = |path: &Path| Err(format!("{} isn't part of a checkpoint", path.display()).into());
    if !folder.symlink_metadata()?.is_dir() {
        return refuse(folder);
    }

    for entry in fs::read_dir(folder)? {
        let entry = entry?;
        let file_name = entry.file_name().to_string_lossy().into_owned();
        let name = file_name.strip_suffix(".draft").unwrap_or(&file_name);
        let is_ours = name == "manifest" || stages.iter().any(|stage| stage.name == name);
        if !is_ours || !entry.file_type()?.is_file() {
            return refuse(&entry.path());
        }
    }
    Ok(())
}

fn if_present(removal: std::io::Result<()>) -> Result<()> {
    match removal {
        Err(error) if error.kind() != ErrorKind::NotFound => Err(error.into()),
        _ => Ok(()),
    }
}
