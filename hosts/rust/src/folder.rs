//! Keeps a run inside its own folder, and other runs out of it.

use crate::Result;
use std::env;
use std::fs::{self, File, TryLockError};
use std::io::ErrorKind;
use std::os::unix::fs::MetadataExt;
use std::path::{Path, PathBuf};

pub struct Folder {
    /// What the run's folder was called. It's only for messages, as it may now lead elsewhere.
    label: String,
    /// Its lock keeps other runs out. The system releases that however this one ends.
    root: File,
}

impl Folder {
    /// Makes this the process's working directory, which follows the folder and not its name.
    /// Every other path in the sample is relative to that, so a process can have only one Folder.
    pub fn open(path: PathBuf) -> Result<Folder> {
        fs::create_dir_all(&path)?;
        env::set_current_dir(&path)?;
        let (label, root) = (path.display().to_string(), File::open(".")?);
        match root.try_lock() {
            Ok(()) => Ok(Folder { label, root }),
            Err(TryLockError::WouldBlock) => Err(format!("another run is using {label}").into()),
            Err(TryLockError::Error(error)) => Err(error.into()),
        }
    }

    /// Fails if the folder has been removed, since no checkpoint could ever complete.
    pub fn check_present(&self) -> Result<()> {
        match env::current_dir() {
            Err(error) if error.kind() == ErrorKind::NotFound => {
                Err(format!("{} was removed", self.label).into())
            }
            _ => Ok(()),
        }
    }

    /// Returns a path that's about to be changed, unless that could change another folder too.
    pub fn refuse_link(&self, path: PathBuf) -> Result<PathBuf> {
        match path.symlink_metadata() {
            Ok(found) if found.is_symlink() || (found.is_file() && found.nlink() > 1) => {
                Err(format!("{} is a link, or has another name", self.show(&path)).into())
            }
            Err(error) if error.kind() != ErrorKind::NotFound => Err(error.into()),
            _ => Ok(path),
        }
    }

    /// Makes the names in the folder durable.
    pub fn sync(&self) -> Result<()> {
        Ok(self.root.sync_all()?)
    }

    /// Returns a path inside the folder as the user would write it.
    pub fn show(&self, path: &Path) -> String {
        Path::new(&self.label).join(path).display().to_string()
    }
}
