//! Keeps each checkpoint in a numbered folder, with a file for its manifest and for each snapshot.

use crate::folder::Folder;
use crate::Result;
use std::fs::{self, File};
use std::io::{ErrorKind, Write};
use std::path::{Path, PathBuf};
use stet_aligner::{Manifest, Stage, Stored};

const MANIFEST: &str = "manifest";

pub struct Checkpoints<'a> {
    root: &'a Folder,
}

impl Checkpoints<'_> {
    pub fn new(root: &Folder) -> Checkpoints<'_> {
        Checkpoints { root }
    }

    pub fn list(&self, stages: &[Stage]) -> Result<Stored> {
        let mut stored = Stored::default();
        for entry in fs::read_dir(".")? {
            let name = entry?.file_name();
            let Ok(checkpoint) = name.to_string_lossy().parse() else { continue };
            let folder = folder_of(checkpoint);
            if name != folder {
                continue; // A name such as 007 isn't one of ours.
            }
            self.check_contents(&folder, stages)?;
            stored.checkpoints.push(checkpoint);

            // The last run may have crashed between renaming a manifest and syncing its folder.
            File::open(&folder)?.sync_all()?;
            let manifest = folder.join(MANIFEST);
            if manifest.try_exists()? {
                stored.manifests.push(Manifest::decode(&fs::read(manifest)?)?);
            }
        }
        Ok(stored)
    }

    pub fn read_snapshot(&self, checkpoint: u64, stage: &str) -> Result<Vec<u8>> {
        Ok(fs::read(folder_of(checkpoint).join(stage))?)
    }

    pub fn write_snapshot(&self, checkpoint: u64, stage: &str, text: &str) -> Result<()> {
        self.write(checkpoint, stage, text)
    }

    pub fn write_manifest(&self, manifest: &Manifest) -> Result<()> {
        self.write(manifest.checkpoint, MANIFEST, &manifest.encode()?)
    }

    pub fn delete(&self, checkpoint: u64) -> Result<()> {
        let folder = self.root.refuse_link(folder_of(checkpoint))?;
        if_present(fs::remove_file(folder.join(MANIFEST)))?;
        if_present(fs::remove_dir_all(folder))
    }

    /// Writes a file durably. A crash leaves all of it or none.
    fn write(&self, checkpoint: u64, name: &str, text: &str) -> Result<()> {
        let folder = self.root.refuse_link(folder_of(checkpoint))?;
        fs::create_dir_all(&folder)?;
        let draft = self.root.refuse_link(folder.join(format!("{name}.draft")))?;
        let mut file = File::create(&draft)?;
        file.write_all(text.as_bytes())?;
        file.sync_all()?;
        fs::rename(draft, folder.join(name))?;
        File::open(folder)?.sync_all()?;
        self.root.sync()
    }

    /// A checkpoint's folder will be deleted whole, so it may hold only a manifest and snapshots.
    fn check_contents(&self, folder: &Path, stages: &[Stage]) -> Result<()> {
        let refuse =
            |path| Err(format!("{} isn't part of a checkpoint", self.root.show(path)).into());
        if !folder.symlink_metadata()?.is_dir() {
            return refuse(folder);
        }

        for entry in fs::read_dir(folder)? {
            let entry = entry?;
            let file_name = entry.file_name().to_string_lossy().into_owned();
            let name = file_name.strip_suffix(".draft").unwrap_or(&file_name);
            let is_ours = name == MANIFEST || stages.iter().any(|stage| stage.name == name);
            if !is_ours || !entry.file_type()?.is_file() {
                return refuse(&entry.path());
            }
        }
        Ok(())
    }
}

fn folder_of(checkpoint: u64) -> PathBuf {
    checkpoint.to_string().into()
}

fn if_present(removal: std::io::Result<()>) -> Result<()> {
    match removal {
        Err(error) if error.kind() != ErrorKind::NotFound => Err(error.into()),
        _ => Ok(()),
    }
}
