# A script sources this from the project's top. It makes an empty program that imports the package
# as local/streaks, and goes to its folder, which is removed on exit. It sets $package to the top.
package=$PWD
caller=$(mktemp -d)
trap 'rm -rf "$caller"' EXIT
cd "$caller"

stet new . tool empty --name caller
stet add "$package" local/streaks
