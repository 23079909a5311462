# Group Margin Adjustments

An HTTP service that derives acceptable profit ranges from comparable firms, and works out year-end
price adjustments along chains of related companies.
