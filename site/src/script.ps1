# Renames pictures in the folder that it's run in. It never overwrites or deletes a file.

$renamed = 0
$folder = (Get-Location -PSProvider FileSystem).ProviderPath
$files = New-Object 'System.Collections.Generic.HashSet[string]'
foreach ($path in [IO.Directory]::GetFiles($folder)) {
  [void]$files.Add([IO.Path]::GetFileName($path))
}

function Rename-Picture([string]$old, [string]$new) {
  if (-not $files.Contains($old)) {
    Write-Output "Skipped ${old}: it is not here."
    return
  }

  $target = [IO.Path]::Combine($folder, $new)
  try {
    # Move has no wildcards, and fails if something else has the name.
    [IO.File]::Move([IO.Path]::Combine($folder, $old), $target)
    $script:renamed += 1
  } catch {
    if ([IO.File]::Exists($target) -or [IO.Directory]::Exists($target)) {
      Write-Output "Skipped ${old}: the name $new is taken."
    } else {
      Write-Output "Skipped ${old}: it could not be renamed."
    }
  }
}
