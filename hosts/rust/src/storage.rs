//! Keeps each checkpoint in a folder, and the committed output in ledger.txt.

use crate::Result;
use std::env;
use std::fs::{self, File, TryLockError};
use std::io::{ErrorKind, Seek, SeekFrom, Write};
use std::os::unix::fs::MetadataExt;
use std::path::{Path, PathBuf};
use stet_aligner::{Manifest, Stage, Stored};

const WRONG_LEDGER: &str = "ledger.txt doesn't match the latest checkpoint";

pub struct Storage {
    /// What the run's folder was called. It's only for messages, as it may now lead elsewhere.
    label: String,
    /// Its lock keeps other runs out. The system releases that however this one ends.
    root: File,
}

impl Storage {
    /// Makes this the process's working directory, which follows the folder and not its name.
    /// Every other path here is relative to that, so a process can have only one Storage.
    pub fn open(path: PathBuf) -> Result<Storage> {
        fs::create_dir_all(&path)?;
        env::set_current_dir(&path)?;
        let (label, root) = (path.display().to_string(), File::open(".")?);
        match root.try_lock() {
            Ok(()) => Ok(Storage { label, root }),
            Err(TryLockError::WouldBlock) => Err(format!("another run is using {label}").into()),
            Err(TryLockError::Error(error)) => Err(error.into()),
        }
    }

    /// Fails if the folder has been removed, since no checkpoint could ever complete.
    pub fn check_present(&self) -> Result<()> {
        match env::current_dir() {
            Err(error) if error.kind() == ErrorKind::NotFound => {
                Err(format!("{} was removed", self.label).into())
            }
            _ => Ok(()),
        }
    }

    pub fn list(&self, stages: &[Stage]) -> Result<Stored> {
        let mut stored = Stored::default();
        for entry in fs::read_dir(".")? {
            let name = entry?.file_name();
            let Ok(checkpoint) = name.to_string_lossy().parse() else { continue };
            let folder = folder_of(checkpoint);
            if name != folder {
                continue; // A name such as 007 isn't one of ours.
            }
            self.check_contents(&folder, stages)?;
            stored.checkpoints.push(checkpoint);

            // The last run may have crashed between renaming a manifest and syncing its folder.
            File::open(&folder)?.sync_all()?;
            let manifest = folder.join("manifest");
            if manifest.try_exists()? {
                stored.manifests.push(Manifest::decode(&fs::read(manifest)?)?);
            }
        }
        Ok(stored)
    }

    pub fn read(&self, checkpoint: u64, name: &str) -> Result<Vec<u8>> {
        Ok(fs::read(folder_of(checkpoint).join(name))?)
    }

    /// Writes a file durably. A crash leaves all of it or none.
    pub fn write(&self, checkpoint: u64, name: &str, text: &str) -> Result<()> {
        let folder = self.refuse_link(folder_of(checkpoint))?;
        fs::create_dir_all(&folder)?;
        let draft = self.refuse_link(folder.join(format!("{name}.draft")))?;
        let mut file = File::create(&draft)?;
        file.write_all(text.as_bytes())?;
        file.sync_all()?;
        fs::rename(draft, folder.join(name))?;
        File::open(folder)?.sync_all()?;
        Ok(self.root.sync_all()?)
    }

    /// Fails unless publishing these lines would leave the ledger with exactly `count`.
    pub fn check_ledger(&self, offset: u64, lines: &str, count: u64) -> Result<()> {
        let path = self.ledger()?;
        let ledger = if path.try_exists()? { fs::read(path)? } else { vec![] };
        let (released, rest) = ledger.split_at_checked(offset.try_into()?).ok_or(WRONG_LEDGER)?;
        let line_ends = released.iter().chain(lines.as_bytes()).filter(|&&byte| byte == b'\n');
        if rest.len() > lines.len() || line_ends.count() as u64 != count {
            return Err(WRONG_LEDGER.into());
        }
        Ok(())
    }

    /// Writes at a fixed place in the ledger, so it's safe to repeat after a crash.
    pub fn publish(&self, offset: u64, lines: &str) -> Result<()> {
        let mut ledger =
            File::options().create(true).write(true).truncate(false).open(self.ledger()?)?;
        if ledger.metadata()?.len() < offset {
            return Err(WRONG_LEDGER.into());
        }
        ledger.seek(SeekFrom::Start(offset))?;
        ledger.write_all(lines.as_bytes())?;
        ledger.sync_all()?;
        Ok(self.root.sync_all()?)
    }

    pub fn delete(&self, checkpoint: u64) -> Result<()> {
        let folder = self.refuse_link(folder_of(checkpoint))?;
        if_present(fs::remove_file(folder.join("manifest")))?;
        if_present(fs::remove_dir_all(folder))
    }

    fn ledger(&self) -> Result<PathBuf> {
        self.refuse_link("ledger.txt".into())
    }

    /// Returns a path that's about to be changed, unless that could change another folder too.
    fn refuse_link(&self, path: PathBuf) -> Result<PathBuf> {
        match path.symlink_metadata() {
            Ok(found) if found.is_symlink() || (found.is_file() && found.nlink() > 1) => {
                Err(format!("{} is a link, or has another name", self.show(&path)).into())
            }
            Err(error) if error.kind() != ErrorKind::NotFound => Err(error.into()),
            _ => Ok(path),
        }
    }

    /// A checkpoint's folder will be deleted whole, so it may hold only a manifest and snapshots.
    fn check_contents(&self, folder: &Path, stages: &[Stage]) -> Result<()> {
        let refuse = |path| Err(format!("{} isn't part of a checkpoint", self.show(path)).into());
        if !folder.symlink_metadata()?.is_dir() {
            return refuse(folder);
        }

        for entry in fs::read_dir(folder)? {
            let entry = entry?;
            let file_name = entry.file_name().to_string_lossy().into_owned();
            let name = file_name.strip_suffix(".draft").unwrap_or(&file_name);
            let is_ours = name == "manifest" || stages.iter().any(|stage| stage.name == name);
            if !is_ours || !entry.file_type()?.is_file() {
                return refuse(&entry.path());
            }
        }
        Ok(())
    }

    fn show(&self, path: &Path) -> String {
        Path::new(&self.label).join(path).display().to_string()
    }
}

fn folder_of(checkpoint: u64) -> PathBuf {
    checkpoint.to_string().into()
}

fn if_present(removal: std::io::Result<()>) -> Result<()> {
    match removal {
        Err(error) if error.kind() != ErrorKind::NotFound => Err(error.into()),
        _ => Ok(()),
    }
}
