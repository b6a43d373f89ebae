// SPDX-License-Identifier: Zlib OR Expat
